‰3K1G¢-a$¯Yýû0Ü¿Æ-á6ÅuƒÌNÖmËœ