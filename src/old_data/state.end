
2263312827 15255 23 2 5684
