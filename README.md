# turtle
Turtle paths with exact coordinates, so that closed figures really close.
