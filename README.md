# legato

A table keyed by hashed paths, which lets oscillators and echoes keep their state when a performer rewrites the running patch.
