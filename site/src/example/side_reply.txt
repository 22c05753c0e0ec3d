From: Wei Zhang <wei@example.net>
Date: Tue, 3 Mar 2026 08:51:40 +0800
Subject: Re: [PATCH] mm/zcache: drop the lock from the lookup path
Message-ID: <2@example.net>

On Tue, Mar 3, 2026 at 4:14 AM Ngozi Okafor <ngozi@example.org> wrote:
> The lookup path takes cache->lock just to walk one bucket. On a 192-core
> machine that lock is 31% of all cycles, so this patch drops it and walks
> the bucket under RCU.
>
> Insertion and eviction still take the lock, so writers see no change.

Then bucket_add() needs hlist_add_head_rcu(), or a reader can see a
half-built entry.

> @@ -212,7 +212,7 @@ struct zentry *zcache_lookup(struct zcache *cache, u64 key)
> -	spin_lock(&cache->lock);
> +	rcu_read_lock();
>  	entry = bucket_find(cache, key);
> -	spin_unlock(&cache->lock);
> +	rcu_read_unlock();
>  	return entry;
>
> It has survived two days of xfstests. I'd like to get it into the next
> merge window.

Please run it with lockdep and KASAN too.

Thanks,
Wei
