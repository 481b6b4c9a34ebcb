# Voice Notes Carried by Hand

An HTTP service that packs beekeepers' voice notes onto visiting field officers' phones, and tracks
their delivery to villages with no connection.
