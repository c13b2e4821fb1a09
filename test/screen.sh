#!/bin/sh
# Runs the tests that read the screen back, which a plain `stet test` leaves out.
exec stet test site/src/screen.tests --browser --scripts
