Recommended schedule for steel with 0.20% carbon
  Boost    30 h 47 min at a carbon potential of 1.20%
  Diffuse  4 h 07 min at a carbon potential of 0.80%
  Total    34 h 54 min

Predicted result
  Case depth      3.150 mm (wanted: 3.000 mm to 0.40% carbon, plus a 5% margin)
  Surface carbon  0.803% (wanted: 0.80%, give or take 0.05%)
  Richest point   0.817%, at a depth of 0.442 mm

Depth (mm)  Carbon (%)  # is case, and - is below it
     0.000       0.803  ########################################
     0.500       0.817  #########################################
     1.000       0.784  #######################################
     1.500       0.705  ###################################
     2.000       0.604  ##############################
     2.500       0.506  #########################
     3.000       0.422  #####################
     3.500       0.355  ------------------
     4.000       0.305  ---------------
     4.500       0.269  -------------
     5.000       0.243  ------------
     5.500       0.227  -----------
     6.000       0.216  -----------
     6.500       0.209  ----------

Simplifying assumptions
  - The surface lags by your transfer coefficient, which holds throughout. The
    furnace itself changes potential at once, though a real one takes minutes.
  - The times are at temperature. Heating, cooling and quenching move no carbon.
  - One diffusion figure holds throughout. Really it rises with carbon.
  - The part is flat, and much thicker than its case. Tooth tips and corners
    take up more carbon, and roots less.
  - The steel starts uniform, and all of its carbon stays dissolved. Keep the
    boost below the level at which your steel forms carbides.
  - Case depth is judged by carbon and not by hardness, before any grinding.
Confirm a new schedule with a test piece.
