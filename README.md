# Subject Safe Photo Crops

Chooses crops at exact proportions that keep required subjects whole, never slice optional ones and
leave room for a caption.
