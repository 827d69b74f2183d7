# What each hour plays. A later line replaces an earlier one in the hours that they share.
daily 06-01:   favorite, new, favorite, discovery, favorite, favorite
mon-fri 06-09: new, favorite, favorite, new, favorite, discovery
sat-sun 10-14: discovery, favorite, discovery, favorite, new, favorite

# Firm rules are never relaxed.
firm: artist spacing 1h
firm: song spacing 3h
firm: no sad on mon-fri 06-09

# Optional rules give way from the top down.
optional: no loud after calm
optional: at most 2 calm in a row
optional: song spacing 7h
optional: repeat shift 1h over 3 days for favorite, discovery
optional: repeat shift 15m over 4 days
