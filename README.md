# First to Rise

A text adventure in which two sourdough starters race across a dark kitchen.
