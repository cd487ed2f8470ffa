Recommended schedule for steel with 0.16% carbon
  Boost    1 h 26 min at a carbon potential of 1.10%
  Diffuse  0 h 04 min at a carbon potential of 0.80%
  Total    1 h 30 min

Predicted result
  Case depth      0.662 mm (wanted: 0.600 mm to 0.35% carbon, plus a 10% margin)
  Surface carbon  0.800% (wanted: 0.80%, give or take 0.05%)
  Richest point   0.848%, at a depth of 0.102 mm

Depth (mm)  Carbon (%)  # is case, and - is below it
     0.000       0.800  ########################################
     0.100       0.848  ##########################################
     0.200       0.798  ########################################
     0.300       0.688  ##################################
     0.400       0.575  #############################
     0.500       0.476  ########################
     0.600       0.393  ####################
     0.700       0.327  ----------------
     0.800       0.276  --------------
     0.900       0.238  ------------
     1.000       0.211  -----------
     1.100       0.192  ----------
     1.200       0.180  ---------
     1.300       0.172  ---------
     1.400       0.167  --------

Simplifying assumptions
  - The surface takes on the furnace's potential at once, and so does each
    change of potential. Real furnaces and surfaces lag, most of all in short
    stages, so a real part may need longer in both.
  - The times are at temperature. Heating, cooling and quenching move no carbon.
  - One diffusion figure holds throughout. Really it rises with carbon.
  - The part is flat, and much thicker than its case. Tooth tips and corners
    take up more carbon, and roots less.
  - The steel starts uniform, and all of its carbon stays dissolved. Keep the
    boost below the level at which your steel forms carbides.
  - Case depth is judged by carbon and not by hardness, before any grinding.
Confirm a new schedule with a test piece.
