# Sheets for This Roof

A stateless UDP server that turns a few roof measurements into a list of sheet lengths.
