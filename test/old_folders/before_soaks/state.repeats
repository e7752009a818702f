›µƒôú|‰O¤Þƒf@ hFóÙÑUÿ)dÍpHätª+èˆ