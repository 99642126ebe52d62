{
  "studios": ["Moon"],
  "trainees": [
    {"name": "Hana", "daily_limit": 180, "curfew": "01:00"},
    {"name": "Jiwoo", "daily_limit": 180, "curfew": "01:00"},
    {"name": "Minseo", "daily_limit": 180, "curfew": "23:00"},
    {"name": "Sora", "daily_limit": 180, "curfew": "23:00"},
    {"name": "Yuna", "daily_limit": 120, "curfew": "22:00"}
  ],
  "requests": [
    {"id": "mon-1", "date": "2027-03-08", "from": "17:00", "to": "18:00", "members": ["Sora"]},
    {"id": "mon-2", "date": "2027-03-08", "from": "18:00", "to": "20:00", "members": ["Hana", "Jiwoo", "Minseo"]},
    {"id": "mon-3", "date": "2027-03-08", "from": "20:00", "to": "21:00", "members": ["Sora"], "cancelled": "2027-03-09"},
    {"id": "mon-4", "date": "2027-03-08", "from": "21:00", "to": "22:30", "members": ["Yuna"]},

    {"id": "tue-1", "date": "2027-03-09", "from": "19:00", "to": "20:30", "members": ["Sora"]},
    {"id": "tue-2", "date": "2027-03-09", "from": "19:00", "to": "20:30", "members": ["Hana"]},
    {"id": "tue-3", "date": "2027-03-09", "from": "20:30", "to": "22:00", "members": ["Yuna"]},

    {"id": "wed-1", "date": "2027-03-10", "from": "19:00", "to": "20:00", "members": ["Sora"]},
    {"id": "wed-2", "date": "2027-03-10", "from": "19:00", "to": "20:00", "members": ["Yuna"]},
    {"id": "wed-3", "date": "2027-03-10", "from": "20:00", "to": "21:00", "members": ["Jiwoo"], "cancelled": "2027-03-10"},
    {"id": "wed-4", "date": "2027-03-10", "from": "20:00", "to": "21:00", "members": ["Minseo"]},

    {"id": "thu-1", "date": "2027-03-11", "from": "18:00", "to": "19:30", "members": ["Yuna"]},
    {"id": "thu-2", "date": "2027-03-11", "from": "18:00", "to": "19:30", "members": ["Minseo"]},
    {"id": "thu-3", "date": "2027-03-11", "from": "20:00", "to": "22:00", "members": ["Jiwoo", "Hana"]},
    {"id": "thu-4", "date": "2027-03-11", "from": "21:00", "to": "22:00", "members": ["Sora"]},

    {"id": "fri-1", "date": "2027-03-12", "from": "19:00", "to": "20:30", "members": ["Minseo", "Sora", "Yuna"]},
    {"id": "fri-2", "date": "2027-03-12", "from": "19:00", "to": "20:30", "members": ["Jiwoo", "Hana"]},
    {"id": "fri-3", "date": "2027-03-12", "from": "23:00", "to": "00:30", "members": ["Hana"]}
  ]
}
