# files: legacy/column_reader.py legacy/typesetter.py
