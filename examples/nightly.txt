# builds   result    cost  weight
1000-1899  pass      4m
1900-1949  skip            0       # the artifacts were deleted
1950-2599  pass      6m
2600-2610  pass      40s           # still cached
2611-2999  unusable  1m            # the test won't start, which nobody knows yet
3000-3099  pass      7m
3100-3140  pass      7m    20      # a suspicious rewrite
3141-3199  fail      5m    20
3200-4999  fail      5m
