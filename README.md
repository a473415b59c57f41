# Gravel Pit Phase Release

An HTTP service that compares ground surveys with a gravel pit's restoration plan, before the county
approves the next phase of digging or releases part of the deposit.
