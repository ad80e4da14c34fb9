/* A long name wraps, so that it fits on a phone. */
button, small { white-space: normal; overflow-wrap: anywhere }
button { height: auto; max-width: 100% }
