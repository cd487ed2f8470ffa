Recommended schedule for steel with 0.20% carbon
  Boost    0 h 02 min at a carbon potential of 1.10%
  Diffuse  0 h 01 min at a carbon potential of 0.80%
  Total    0 h 03 min

Predicted result
  Case depth      0.871 mm (wanted: 0.800 mm to 0.40% carbon, plus a 5% margin)
  Surface carbon  0.800% (wanted: 0.80%, give or take 0.05%)
  Richest point   0.800%, at a depth of 0.000 mm

Warning: --diffusion is usually from 1e-6 to 3e-4 mm²/s. Check its unit.

Depth (mm)  Carbon (%)  # is case, and - is below it
     0.000       0.800  ########################################
     0.100       0.758  ######################################
     0.200       0.716  ####################################
     0.300       0.671  ##################################
     0.400       0.624  ###############################
     0.500       0.575  #############################
     0.600       0.526  ##########################
     0.700       0.477  ########################
     0.800       0.431  ######################
     0.900       0.388  -------------------
     1.000       0.351  ------------------
     1.100       0.318  ----------------
     1.200       0.291  ---------------
     1.300       0.269  -------------
     1.400       0.251  -------------
     1.500       0.237  ------------
     1.600       0.226  -----------
     1.700       0.219  -----------
     1.800       0.213  -----------

Simplifying assumptions
  - The surface takes on the furnace's potential at once, and so does each
    change of potential. Real furnaces and surfaces lag, most of all in short
    stages, so a real part may need longer in both.
  - The times are at temperature. Heating, cooling and quenching move no carbon.
  - One diffusion figure holds throughout. Really it rises with carbon.
  - The part is flat, and much thicker than its case. Tooth tips and corners
    take up more carbon, and roots less.
  - The steel starts uniform, and all of its carbon stays dissolved. Keep the
    boost below the level at which your steel forms carbides.
  - Case depth is judged by carbon and not by hardness, before any grinding.
Confirm a new schedule with a test piece.
