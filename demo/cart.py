def greet(user_name, cfg):
    userName = user_name.title()
    max_size = cfg.limit
    return f"Hello, {userName[:max_size]}"
