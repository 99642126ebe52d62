# files: legacy/practice_queue.py
