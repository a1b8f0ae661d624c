.limits { max-width: 600px }
