# airtight

A Stet package that tracks the sealed rooms of an editable block spaceship.
