# Canal Boats in Bunches
A library, called from Go, that runs passenger boats along a narrow canal and tries holding rules to spread them out.
