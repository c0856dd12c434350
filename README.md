# Beamline Stage Move Sequencer

An HTTP service that brings motorized stages to a saved arrangement, one cleared move at a time.
