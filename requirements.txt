# files: legacy/estimator.py
