# Each setting, and its values.
mode: photo burst video
format: jpeg raw
flash: off on
shutter: mechanical electronic
iso: 100 800 6400

# Pairs that the camera doesn't allow.
forbid mode=video flash=on
forbid mode=video shutter=mechanical
forbid flash=on shutter=electronic
