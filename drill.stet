// Tells a training officer when each crew must turn back.
