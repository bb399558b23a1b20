# quadgrid
An endless, gently irregular grid of four-sided cells, as a Stet package.
