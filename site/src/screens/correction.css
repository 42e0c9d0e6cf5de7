h2 { overflow-wrap: anywhere }
