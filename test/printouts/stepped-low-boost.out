Recommended schedule for steel with 0.20% carbon
  Boost    3 h 45 min at a carbon potential of 0.85%
  Diffuse  0 h 15 min at a carbon potential of 0.80%
  Total    4 h 00 min

Predicted result
  Case depth      0.865 mm (wanted: 0.800 mm to 0.40% carbon, plus a 5% margin)
  Surface carbon  0.800% (wanted: 0.80%, give or take 0.05%)
  Richest point   0.800%, at a depth of 0.000 mm

Depth (mm)  Carbon (%)  # is case, and - is below it
     0.000       0.800  ########################################
     0.100       0.757  ######################################
     0.200       0.712  ####################################
     0.300       0.663  #################################
     0.400       0.611  ###############################
     0.500       0.560  ############################
     0.600       0.511  ##########################
     0.700       0.466  #######################
     0.800       0.425  #####################
     0.900       0.388  -------------------
     1.000       0.355  ------------------
     1.100       0.327  ----------------
     1.200       0.302  ---------------
     1.300       0.282  --------------
     1.400       0.264  -------------
     1.500       0.250  -------------
     1.600       0.239  ------------
     1.700       0.229  -----------
     1.800       0.222  -----------

Simplifying assumptions
  - The surface takes on the furnace's potential at once, and so does each
    change of potential. Real furnaces and surfaces lag, most of all in short
    stages, so a real part may need longer in both.
  - The times are at temperature. Heating, cooling and quenching move no carbon.
  - One diffusion figure holds throughout. Really it rises with carbon.
  - The part is flat, and much thicker than its case. Tooth tips and corners
    take up more carbon, and roots less.
  - The steel starts uniform, and all of its carbon stays dissolved. Keep the
    boost below the level at which your steel forms carbides.
  - Case depth is judged by carbon and not by hardness, before any grinding.
Confirm a new schedule with a test piece.
