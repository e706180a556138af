// Places virtual machines on hosts by their hourly loads.
