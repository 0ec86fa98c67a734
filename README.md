# falls
Breaks a series into episodes of falling below an earlier best and climbing back.
