XñšÙ,yÊ#Õ¶<+ïaýùÂSNs|màMÂD<Æ