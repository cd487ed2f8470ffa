Recommended schedule for steel with 0.165% carbon
  Boost    6 h 21 min at a carbon potential of 1.10%
  Diffuse  0 h 22 min at a carbon potential of 0.83%
  Total    6 h 43 min

Predicted result
  Case depth      1.261 mm (wanted: 1.200 mm to 0.40% carbon, plus a 5% margin)
  Surface carbon  0.830% (wanted: 0.80%, give or take 0.05%)
  Richest point   0.848%, at a depth of 0.172 mm

Depth (mm)  Carbon (%)  # is case, and - is below it
     0.000       0.830  ##########################################
     0.200       0.847  ##########################################
     0.400       0.802  ########################################
     0.600       0.707  ###################################
     0.800       0.601  ##############################
     1.000       0.504  #########################
     1.200       0.422  #####################
     1.400       0.355  ------------------
     1.600       0.301  ---------------
     1.800       0.260  -------------
     2.000       0.229  -----------
     2.200       0.207  ----------
     2.400       0.192  ----------
     2.600       0.182  ---------

Simplifying assumptions
  - The surface takes on the furnace's potential at once, and so does each
    change of potential. Real furnaces and surfaces lag, most of all in short
    stages, so a real part may need longer in both.
  - The times are at temperature. Heating, cooling and quenching move no carbon.
  - One diffusion figure holds throughout. Really it rises with carbon.
  - The part is flat, and much thicker than its case. Tooth tips and corners
    take up more carbon, and roots less.
  - The steel starts uniform, and all of its carbon stays dissolved. Keep the
    boost below the level at which your steel forms carbides.
  - Case depth is judged by carbon and not by hardness, before any grinding.
Confirm a new schedule with a test piece.
