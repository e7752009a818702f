# Staged firmware rollout
A UDP firmware server that admits devices in widening waves, and halts a release that's failing.
