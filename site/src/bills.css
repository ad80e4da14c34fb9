.marker { max-width: 14rem; white-space: normal; overflow-wrap: anywhere }
