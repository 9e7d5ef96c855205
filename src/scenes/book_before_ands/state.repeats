ð^ÞMÓ$%«è©c»ð$;ê	b02ªø¥§¨Îê¡