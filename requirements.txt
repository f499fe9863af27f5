# files: legacy/column_reader.py
