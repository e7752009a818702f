÷E5Ð’ê(cþÛµ=ÇÞ£a§¼DD·dVj€À¦+<Ü