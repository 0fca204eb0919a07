const maxSize = config.limit;
