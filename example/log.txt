# One completed test on each line.
mode=photo format=jpeg flash=off shutter=mechanical iso=100
mode=photo format=raw flash=on shutter=mechanical iso=800
mode=burst format=raw flash=off shutter=electronic iso=6400
mode=video format=jpeg flash=off shutter=electronic iso=800
mode=burst format=jpeg flash=on shutter=mechanical  # Nobody wrote down the ISO.
