# Shoe Tread Relief

Draws lugs, grooves and lettering into a sixteen-bit height image of a sole. See SPEC.md.
