"""Reads saved votes and the council's rules, for every command.

Unlike the tally in legacy/, this follows today's rules, and changes when they do.
"""
