Recommended schedule for steel with 0.20% carbon
  Boost    2 h 30 min at a carbon potential of 1.10%
  Diffuse  0 h 08 min at a carbon potential of 0.80%
  Total    2 h 38 min

Predicted result
  Case depth      0.840 mm (wanted: 0.800 mm to 0.40% carbon, plus a 5% margin)
  Surface carbon  0.800% (wanted: 0.80%, give or take 0.05%)
  Richest point   0.845%, at a depth of 0.141 mm

Depth (mm)  Carbon (%)  # is case, and - is below it
     0.000       0.800  ########################################
     0.100       0.840  ##########################################
     0.200       0.835  ##########################################
     0.300       0.781  #######################################
     0.400       0.702  ###################################
     0.500       0.621  ###############################
     0.600       0.545  ###########################
     0.700       0.478  ########################
     0.800       0.421  #####################
     0.900       0.372  -------------------
     1.000       0.332  -----------------
     1.100       0.299  ---------------
     1.200       0.273  --------------
     1.300       0.253  -------------
     1.400       0.238  ------------
     1.500       0.226  -----------
     1.600       0.218  -----------
     1.700       0.212  -----------

Simplifying assumptions
  - The surface takes on the furnace's potential at once, and so does each
    change of potential. Real furnaces and surfaces lag, most of all in short
    stages, so a real part may need longer in both.
  - The times are at temperature. Heating, cooling and quenching move no carbon.
  - One diffusion figure holds throughout. Really it rises with carbon.
  - The part is flat, and much thicker than its case. Tooth tips and corners
    take up more carbon, and roots less.
  - The steel starts uniform, and all of its carbon stays dissolved. Keep the
    boost below the level at which your steel forms carbides.
  - Case depth is judged by carbon and not by hardness, before any grinding.
Confirm a new schedule with a test piece.
