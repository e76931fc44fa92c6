# plantfaults

A fixed-size Space-Saving summary that names the commonest faults in an endless stream of alarms, and
says how far each count could be off.
