Recommended schedule for steel with 0.20% carbon
  Boost    2 h 30 min at a carbon potential of 1.10%
  Diffuse  0 h 10 min at a carbon potential of 0.80%
  Total    2 h 40 min

Predicted result
  Case depth      0.845 mm (wanted: 0.800 mm to 0.40% carbon, plus a 5% margin)
  Surface carbon  0.800% (wanted: 0.80%, give or take 0.05%)
  Richest point   0.830%, at a depth of 0.136 mm

Depth (mm)  Carbon (%)  # is case, and - is below it
     0.000       0.800  ########################################
     0.100       0.828  #########################################
     0.200       0.821  #########################################
     0.300       0.774  #######################################
     0.400       0.701  ###################################
     0.500       0.622  ###############################
     0.600       0.548  ###########################
     0.700       0.481  ########################
     0.800       0.423  #####################
     0.900       0.375  -------------------
     1.000       0.334  -----------------
     1.100       0.301  ---------------
     1.200       0.275  --------------
     1.300       0.255  -------------
     1.400       0.239  ------------
     1.500       0.227  -----------
     1.600       0.219  -----------
     1.700       0.213  -----------

Simplifying assumptions
  - The surface takes on the furnace's potential at once, and so does each
    change of potential. Real furnaces and surfaces lag, most of all in short
    stages, so a real part may need longer in both.
  - The times are at temperature. Heating, cooling and quenching move no carbon.
  - One diffusion figure holds throughout. Really it rises with carbon.
  - The part is flat, and much thicker than its case. Tooth tips and corners
    take up more carbon, and roots less.
  - The steel starts uniform, and all of its carbon stays dissolved. Keep the
    boost below the level at which your steel forms carbides.
  - Case depth is judged by carbon and not by hardness, before any grinding.
Confirm a new schedule with a test piece.
