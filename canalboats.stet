// Runs passenger boats along a narrow canal, and tries holding rules to spread them out.
