# spreader

A package that scatters neighboring voice samples across several packets, so a lost packet leaves small holes that can be filled from either side.
