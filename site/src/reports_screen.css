.row-link { white-space: normal; overflow-wrap: anywhere }
