// The log's line for each manhole or pipe that's removed.
