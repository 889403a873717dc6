# hubs
Places one or several linked hubs so that the total weighted straight-line distance is least.
