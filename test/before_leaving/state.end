
799583612 20375 37 2 4475
