# pacer

A frame pacer that fits a console's odd refresh rate to a modern screen.
