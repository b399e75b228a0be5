# netcover

Shows which nets of a printed circuit board a flying-probe program really tests for shorts and opens.
