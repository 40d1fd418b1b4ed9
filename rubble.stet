// Advances bodies under their own gravity, and merges those that collide.
