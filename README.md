# Leaving a Forum Cleanly

An HTTP forum that removes a departing member's words, and keeps everyone else's conversations readable.
