// Takes a boat out of service at its finish.

part of simulation

fn Simulation.has_finished(self, boat: Size) -> Bool { 0 < @scenario.boats[boat].finish <= @now }
