# files: python/oldcross.py
