# Breathing air drill controller
A library for a drill simulator in C. It tells a training officer when each crew must turn back.
