# Sixty-Four Alloys at Once

Simulates 64 samples of a two-ingredient crystal, one in each bit of a word, and shows when the
ingredients separate as they cool.
