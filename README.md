# Backyard Wind Roses

`windrose` turns a weather station's wind readings into an SVG of seasonal wind roses.
