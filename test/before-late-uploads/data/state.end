
2081427202 3940 14 2 2086
