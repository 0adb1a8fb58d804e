li > div { flex: 1; overflow-wrap: anywhere }
