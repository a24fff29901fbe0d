# The old module needs only Python's standard library.
# files: legacy/council_vote.py legacy/council_rules.py
