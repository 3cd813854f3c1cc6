# directions
Draws random directions, headless axes and rotations in three dimensions.
