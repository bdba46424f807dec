# Parish Register Tile Server

A UDP server that delivers huge scanned register pages as tiles. SPEC.md describes it.
